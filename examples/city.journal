# A small city's year, and the first weeks of the next.
year 2026
line PAVING  General Public Works
line MAINS   Water   Public Works
line ENGINES General Fire
line GROUNDS Parks   Recreation
line BOOKS   General Library

budget PAVING  500,000
budget MAINS   300,000
budget ENGINES 400,000
budget GROUNDS  80,000
budget BOOKS    45,000

# Elm Street is dug up and repaved, at the cost of two funds.
order PO-101 PAVING 200,000 MAINS 100,000
bill  PO-101 100,000
amend PO-101 MAINS +20,000
final PO-101 210,000

# The playground's share is more than Recreation has.
order PO-102 PAVING 30,000 GROUNDS 95,000

# The fire engine won't be delivered until next year.
order PO-103 ENGINES 380,000
bill  PO-103 95,000
amend PO-103 ENGINES +25,000

order  PO-104 BOOKS 12,000
final  PO-104 11,482.16
order  PO-105 BOOKS 6,000
cancel PO-105

# Two departments share a sign, whose cost doesn't divide evenly.
order PO-106 BOOKS 2,000 GROUNDS 1,000
final PO-106 2,500

# The survey is still going on next year.
order PO-107 MAINS 18,000

year 2027
budget PAVING  520,000
budget MAINS   310,000
budget ENGINES  60,000
budget GROUNDS 100,000
budget BOOKS    46,000

# The engine comes in under its price, and Fire tries to spend the saving.
final PO-103 270,000
order PO-201 ENGINES 70,000

order PO-202 PAVING 30,000 GROUNDS 95,000
bill  PO-202 50,000
amend PO-107 MAINS +2,500
