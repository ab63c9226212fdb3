events report, warning, fixed

rule first-warning:
  3 independent reports in 7d
  unless warning
  propose warning "Ask the customer to scan their machines"

rule still-infected:
  3 independent reports in 7d
  then warning
  then report after 48h within 30d
  unless fixed
  propose escalation

rule phishing:
  report where category is "phishing" and source is not ""
  then no warning or fixed for 24h
  propose escalation "Nobody has acted on this yet"

rule gone-quiet:
  warning or fixed
  then no report for 14d
  propose closure
