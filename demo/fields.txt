# name   width  kind     decimals
id       5      number
name     24     text
section  4      code
account  12     account
phone    11     account
gross    9      amount   2
net      9      wage     2
