.cheer { color: var(--lamp); font-size: 3.5rem }

.bottom {
  display: flex;
  align-items: center;
  justify-content: space-between;
  gap: 1rem;
  min-height: 2.9rem;
  padding-top: 1rem;
  border-top: 1px dashed #fff3;
}
.bottom button { flex: none }
.answer { font-family: var(--font-mono, monospace); font-size: 1.05rem; letter-spacing: 0.15em }

@media (width < 52rem) {
  .bottom { padding-top: 0.4rem }
}
