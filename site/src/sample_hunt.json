{
  "title": "The Night Train",
  "puzzles": [
    {
      "title": "Departures",
      "answer": "SLEEPER",
      "insights": [
        {
          "name": "The cities stand for airport codes",
          "builds_on": [],
          "hints": [
            { "after_minutes": 3, "text": "Why would a railway board list cities that no train could reach?" },
            { "after_minutes": 3, "text": "How would these places look on a luggage tag?" },
            { "after_minutes": 2, "text": "Swap each city for its three-letter airport code." }
          ]
        },
        {
          "name": "The trips chain into one journey",
          "builds_on": [],
          "hints": [
            { "after_minutes": 5, "text": "Do any of the cities turn up twice?" },
            { "after_minutes": 3, "text": "Each trip begins where another one ends. Put them in that order." }
          ]
        },
        {
          "name": "Each platform picks a letter",
          "builds_on": [1],
          "hints": [
            { "after_minutes": 4, "text": "Which column haven’t you used yet?" },
            { "after_minutes": 3, "text": "It’s a big station to have only platforms 1, 2 and 3." },
            { "after_minutes": 2, "text": "Use the platform number to pick one letter of the destination’s code." }
          ]
        },
        {
          "name": "The letters read in journey order",
          "builds_on": [2, 3],
          "hints": [
            { "after_minutes": 2, "text": "You have seven letters. Have you found an order for them?" },
            { "after_minutes": 2, "text": "Read the letters in the order that the traveler took the trips." }
          ]
        }
      ]
    },
    {
      "title": "Birds on the Wire",
      "answer": "BAGGAGE",
      "insights": [
        {
          "name": "The five wires are a musical staff",
          "builds_on": [],
          "hints": [
            { "after_minutes": 4, "text": "How many telegraph wires are there?" },
            { "after_minutes": 3, "text": "Where else do you see dots on five lines?" },
            { "after_minutes": 2, "text": "Read the birds as notes." }
          ]
        },
        {
          "name": "The curled cat is a bass clef",
          "builds_on": [1],
          "hints": [
            { "after_minutes": 3, "text": "Is there anything in the picture that isn’t a bird?" },
            { "after_minutes": 2, "text": "The cat and the two flies make a clef, and it isn’t the treble." }
          ]
        },
        {
          "name": "The note names spell a word",
          "builds_on": [1],
          "hints": [
            { "after_minutes": 4, "text": "You don’t need to know the tune." },
            { "after_minutes": 2, "text": "Write down the letter name of each note." }
          ]
        }
      ]
    },
    {
      "title": "The Conductor’s Watch",
      "answer": "TERMINUS",
      "insights": [
        {
          "name": "Every witness mentions a time",
          "builds_on": [],
          "hints": [
            { "after_minutes": 3, "text": "What do the eight statements have in common?" },
            { "after_minutes": 2, "text": "Underline the time in each statement." }
          ]
        },
        {
          "name": "The watch hands are semaphore",
          "builds_on": [1],
          "hints": [
            { "after_minutes": 5, "text": "The conductor’s watch isn’t digital." },
            { "after_minutes": 3, "text": "Draw each time. What else does a conductor wave?" },
            { "after_minutes": 2, "text": "Read the two hands as flag semaphore." }
          ]
        },
        {
          "name": "The witnesses can be seated in order",
          "builds_on": [],
          "hints": [
            { "after_minutes": 7, "text": "Each witness complains about a neighbor." },
            { "after_minutes": 3, "text": "Work out who is in which compartment." }
          ]
        },
        {
          "name": "The letters read from the engine back",
          "builds_on": [2, 3],
          "hints": [
            { "after_minutes": 2, "text": "Which way did the conductor walk?" },
            { "after_minutes": 2, "text": "Order the letters by compartment, starting at the engine." }
          ]
        }
      ]
    }
  ]
}
