types are standard rooms and suites
rooms 101 to 120, 201 to 220 are standard rooms
rooms 301, 302 are suites

Change the sheets: every third night
Replace towels: every other night
Replace towels: daily in suites
Full cleaning: at checkout

Change the sheets: takes 8 minutes
Replace towels: takes 3 minutes
Full cleaning: takes 30 minutes
Full cleaning: takes 45 minutes in suites
Full cleaning: includes Change the sheets
