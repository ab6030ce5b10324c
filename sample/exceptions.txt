# One spelling on each line. It can be a word, several words or a whole name.
ffolkes
MacLeod
Min-jun
