# polymeter
A Stet package that plays drum patterns of different lengths against each other, chains them into a song, and writes each section to a text file.
