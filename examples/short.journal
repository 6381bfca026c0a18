year 2026
line PAVING General Streets
line MAINS Water Utilities
budget PAVING 1,000
budget MAINS 500
order PO-1 PAVING 600 MAINS 300
bill PO-1 300 INV-1
order PO-2 PAVING 100 MAINS 250
order PO-3 PAVING 150
final PO-3 120 INV-2
