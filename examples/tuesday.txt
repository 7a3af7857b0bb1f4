day 08:00-13:00

site school    priority 8  takes 60  window 08:00-09:00  mandatory
site bakery    priority 5  takes 30  window 10:30-11:30
site sewer     priority 2  takes 30
site duplex    priority 9  takes 45  after sewer  # The line has to pass before the rough-in.
site hotel     priority 7  takes 120 window 09:00-12:00
site hotel-spa priority 3  takes 20  after hotel

to             office school bakery sewer duplex hotel hotel-spa
from office         0     15     10    25     25    30        30
from school        15      0     20    15     15    35        35
from bakery        10     20      0    20     20    25        25
from sewer         25     15     20     0      5    40        40
from duplex        25     15     15     5      0    40        40
from hotel         35     35     25    40     40     0         0
from hotel-spa     35     35     25    40     40     0         0
