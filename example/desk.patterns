events report, warning, fixed, escalated, closed

rule first-warning:
  3 independent reports in 7d
  unless warning
  propose warning "Ask the customer to scan their machines"
  done by warning for 7d
  dropped by fixed or closed
  due in 24h

rule still-infected:
  3 independent reports in 7d
  then warning
  then report after 48h within 30d
  unless fixed
  propose escalation
  done by escalated for 7d
  dropped by fixed or closed
  due in 2d

# Whatever staff do breaks the silence, so that the next report gets 24 hours of its own.
rule phishing:
  report where category is "phishing" and source is not ""
  then no warning or fixed or escalated or closed for 24h
  propose escalation "Nobody has acted on this yet"
  done by escalated
  dropped by fixed or closed
  due in 4h

# A warning or an escalation is in both steps, so it starts the 14 days again.
rule gone-quiet:
  warning or fixed or escalated
  then no report or warning or escalated or closed for 14d
  propose closure
  done by closed
  dropped by report or warning or escalated
  due in 7d
