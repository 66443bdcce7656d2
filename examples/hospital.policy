# The compiler swaps both pairs of rules with nested paths, and crashes on the night shift.
allow role auditor path /records/ hours 9-17
deny  path /records/psych/
deny  role contractor path /billing/
allow path /billing/invoices/ hours 8-18
allow role auditor hours 22-6
