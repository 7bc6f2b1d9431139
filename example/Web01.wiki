#REDIRECT [[Atlas]]
