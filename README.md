# writehistory
A Stet package that indexes every store in a recorded run, and answers who last wrote an address and what it held at any moment.
