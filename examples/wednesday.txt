day 08:00-16:00

break briefing takes 20 window 08:00-08:00
break lunch    takes 30 window 11:30-12:30
break reports  takes 45 window 15:15-15:30

site school priority 8  takes 120 window 08:00-09:00
site bakery priority 5  takes 60  window 12:15-13:00

to          office school bakery
from office      0     15     10
from school     15      0     20
from bakery     10     25      0
