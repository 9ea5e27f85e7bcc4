# Doodle Jogging Route Finder

Searches a town's streets for the places that best match your doodle. So far, `doodlejog town`
makes up a town to search.
