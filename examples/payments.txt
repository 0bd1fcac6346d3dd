// A sample template. It shows worked-out amounts and schedules, and isn't legal advice.

? provider       parties                   Who does the work?
? client         parties                   Who is the client?
? fee            dollars                   What is the fixed fee?
? has_extras     yes/no                    Is there extra work by the hour?
? hours          number                    How many extra hours?
? rate           dollars                   What is the hourly rate?
? takes_deposit  yes/no                    Is a deposit due?
? share          percent                   What share of the price is it?
? plan           weekly/monthly/quarterly  How often is a payment due?
? count          number                    How many payments?
? first          date                      When is the first one due?

// These are worked out, and are never asked.
? price    = fee [if has_extras: + hours x rate] [if client is several: + $150]
? deposit  = share of price
? balance  = price [if takes_deposit: - deposit]
? late_fee = $25 + 1.5% of balance

= PAYMENT AGREEMENT

This agreement is made between {provider} (the "Provider{provider: |s}") and {client} (the
"Client{client: |s}").

# Price {#price}

The price is {price in words}. It covers a fixed fee of {fee}
[if has_extras: , and {hours in words} extra {hours: hour|hours} at {rate} an hour]
[if client is several: , and a charge of {$150 in words} for a joint account].

# Deposit {#deposit} [if takes_deposit]

A deposit of {share in words} of the price, which is {deposit in words}, is due on signing.

# Payments {#payments}

The Client{client: |s} shall pay the price in clause {#price}
[if takes_deposit: , less the deposit in clause {#deposit},] as follows:

[if plan is weekly: {balance in count weekly payments from first}]
[if plan is monthly: {balance in count monthly payments from first}]
[if plan is quarterly: {balance in count quarterly payments from first}]

# Late payment

If any payment under clause {#payments} is late, a single charge of {late_fee in words} is added.
That is {$25 in words}, and {1.5% in words} of {balance}.

= SIGNATURES

{provider signatures}

{client signatures}
