hours mon-fri 09:00-12:00 13:00-17:00

Standup       | mon-fri 09:45-10:00
Planning      | mon 14:00-15:00
Interview     | 2027-01-12 11:00-12:00
Tech talk     | tue 15:00-16:30 | optional
Coffee chat   | mon,wed 16:30-17:00 | optional
