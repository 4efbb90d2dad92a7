# Who Says It Which Way
A table of speakers against speech forms, in the terminal. It looks for a ladder in which using one form implies using the ones before it.
