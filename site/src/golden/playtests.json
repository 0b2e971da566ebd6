{"under_way":{"booking":{"id":2,"team":"Team 2","hunt":"Spring Hunt","is_rehearsal":false},"started":1803893590,"attempts":[{"puzzle":{"id":1,"title":"Aviary","answer":"NEST EGG","insights":[{"id":1,"name":"Birds","needs":[],"hints":[{"id":1,"text":"Birds hint 1","wait":3},{"id":2,"text":"Birds hint 2","wait":2}]},{"id":2,"name":"Order","needs":[],"hints":[{"id":1,"text":"Order hint 1","wait":6}]},{"id":3,"name":"Index","needs":[1,2],"hints":[{"id":1,"text":"Index hint 1","wait":4},{"id":2,"text":"Index hint 2","wait":1}]},{"id":4,"name":"Phrase","needs":[3],"hints":[]}]},"elapsed":0,"reached":[[1,0]],"given":[],"holds":[],"notes":[],"is_solved":true},{"puzzle":{"id":2,"title":"Bells","answer":"","insights":[{"id":1,"name":"Morse","needs":[],"hints":[{"id":1,"text":"Morse hint 1","wait":10}]}]},"elapsed":0,"reached":[],"given":[],"holds":[],"notes":[],"is_solved":false}],"current":0,"is_running":false,"counted_to":1803893590},"finished":[{"booking":{"id":1,"team":"Owls","hunt":"Spring Hunt","is_rehearsal":false},"started":1803891600,"attempts":[{"puzzle":{"id":1,"title":"Aviary","answer":"NEST EGG","insights":[{"id":1,"name":"Birds","needs":[],"hints":[{"id":1,"text":"Birds hint 1","wait":3},{"id":2,"text":"Birds hint 2","wait":2}]},{"id":2,"name":"Order","needs":[],"hints":[{"id":1,"text":"Order hint 1","wait":6}]},{"id":3,"name":"Index","needs":[1,2],"hints":[{"id":1,"text":"Index hint 1","wait":4},{"id":2,"text":"Index hint 2","wait":1}]},{"id":4,"name":"Phrase","needs":[3],"hints":[]}]},"elapsed":1000,"reached":[[1,250],[3,500]],"given":[{"insight":1,"step":0,"at":200}],"holds":[],"notes":[{"at":250,"text":"Loved the owl"}],"is_solved":true},{"puzzle":{"id":2,"title":"Bells","answer":"","insights":[{"id":1,"name":"Morse","needs":[],"hints":[{"id":1,"text":"Morse hint 1","wait":10}]}]},"elapsed":90,"reached":[[1,90]],"given":[],"holds":[],"notes":[],"is_solved":false}],"current":0,"is_running":false,"counted_to":1803893590}],"begun":2}