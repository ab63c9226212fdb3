events report, warning, fixed, escalated, closed

rule first-warning:
  3 independent reports in 7d
  unless warning
  propose warning "Ask the customer to scan their machines"
  done by warning for 7d
  dropped by fixed or closed
  due in 24h

rule still-infected:
  3 independent reports in 7d
  then warning
  then report after 48h within 30d
  unless fixed
  propose escalation
  done by escalated for 7d
  dropped by fixed or closed
  due in 2d

rule phishing:
  report where category is "phishing" and source is not ""
  then no warning or fixed for 24h
  propose escalation "Nobody has acted on this yet"
  done by escalated for 24h
  dropped by fixed or closed
  due in 4h

rule gone-quiet:
  warning or fixed
  then no report for 14d
  propose closure
  done by closed for 14d
  dropped by report
  due in 7d
