types are standard rooms and suites
rooms 101 to 120, 201 to 220 are standard rooms
rooms 301, 302 are suites

Change the sheets: every third night
Replace towels: every other night
Replace towels: daily in suites
Full cleaning: at checkout
