# The compiler gets this one right.
allow role admin
deny  path /payroll/
allow role editor,author path /docs/ hours 9-17
allow path /public/
