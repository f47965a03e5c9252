# They earn more than they spend each month, and still run short before payday.
title    The Okafors
start    2027-01-07
cash     1,050.00
cushion  100

income Ana's pay: 1,420..1,510, every 2 weeks from 2027-01-15
income Sam's pay: 1,650, monthly on last, weekend before

bill Rent: 1,525, monthly on 1, weekend after
bill Groceries: 130..165, weekly on sat..sun
bill Fuel: 38..52, weekly on tuesday
bill Car loan: 342.18, monthly on 11, weekend after, movable 10 days
bill Electric: 118..196, monthly on 12..14, movable
bill Daycare: 410, every 2 weeks from 2027-01-08
bill Phones: 94.60, monthly on 19, movable
bill Insurance: 187.25, monthly on 31
bill Dentist: 60..120, once on 2027-01-25..2027-01-27
