# Why It Ranks There

A Stet package that explains an item's place in a weighted ranking, and finds the smallest change to
one weight or attribute that would lift it to a wanted position.
