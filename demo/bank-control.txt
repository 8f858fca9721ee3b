# The bank's header has the pay date, which is given by --set date=YYYYMMDD.
header HDRACME{date 8}{count 6}
trailer TRL{count 6}{total 13}
