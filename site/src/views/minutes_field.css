input { width: 3.4rem; text-align: center }
