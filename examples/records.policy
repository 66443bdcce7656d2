# The compiler puts the second rule first, and so shuts the auditors out.
allow role auditor path /records/ hours 9-17
deny  path /records/medical/
