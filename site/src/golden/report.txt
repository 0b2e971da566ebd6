Spring Hunt, tested by Owls

Aviary
Solved in 16:40 · 11:00 working · 5:40 stuck · 1 hint
At 8:20 they reached “Index” without “Order”.
At 16:40 they solved it without “Phrase”.
- 3:20 Hint: “Birds hint 1”
- 4:10 Reached: Birds
- 4:10 Note: Loved the owl
- 8:20 Reached: Index
- 16:40 Solved

Bells
Unsolved after 1:30 · 1:30 working · 0:00 stuck · 0 hints
- 1:30 Reached: Morse