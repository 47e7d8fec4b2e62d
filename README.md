# Worked solutions, checked by line

An HTTP service that checks the algebra in worked solutions before they're released to students.
