{"title":"Spring Hunt","puzzles":[{"id":1,"title":"Aviary","answer":"NEST EGG","insights":[{"id":1,"name":"Birds","needs":[],"hints":[{"id":1,"text":"Birds hint 1","wait":3},{"id":2,"text":"Birds hint 2","wait":2}]},{"id":2,"name":"Order","needs":[],"hints":[{"id":1,"text":"Order hint 1","wait":6}]},{"id":3,"name":"Index","needs":[1,2],"hints":[{"id":1,"text":"Index hint 1","wait":4},{"id":2,"text":"Index hint 2","wait":1}]},{"id":4,"name":"Phrase","needs":[3],"hints":[]}]},{"id":2,"title":"Bells","answer":"","insights":[{"id":1,"name":"Morse","needs":[],"hints":[{"id":1,"text":"Morse hint 1","wait":10}]}]},{"id":3,"title":"","answer":"","insights":[]}]}