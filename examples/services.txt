// A sample template. It shows every mark, and isn't legal advice.

? start          date          When does the work start?
? provider       parties       Who provides the services?
? client         parties       Who is the client?
? services       text          What are the services?
? billing        fixed/hourly  How is the work billed?
? fee            dollars       What is the fixed fee?
? rate           dollars       What is the hourly rate?
? takes_deposit  yes/no        Is a deposit due?
? deposit        dollars       How much is the deposit?
? pay_days       number        How many days to pay an invoice?
? late_fees      yes/no        Charge for late payment?
? confidential   yes/no        Include confidentiality?
? secret_years   number        For how many years afterward?
? notice_days    number        How many days' notice to end it?
? injunction     yes/no        Allow an injunction for a leak?
? state          text          Which state's law applies?

= SERVICES AGREEMENT

This agreement takes effect on {start}. It is made between {provider} (the
"Provider{provider: |s}") on one side, and {client} (the "Client{client: |s}") on the other.

# Services {#services}

The Provider{provider: |s} {provider: agrees|agree} to provide the following services: {services}.

The Client{client: |s} {client: is|are} to give the Provider{provider: |s} whatever information
{client they} {client after they: holds|hold} that the work requires.

# Payment {#payment}

## Fees {#fees}

For the services in clause {#services}, the Client{client: |s} {client: |together} {client: owes|owe}
[if billing is fixed: a fixed fee of {fee in words}]
[if billing is hourly: {rate in words} for each hour worked].

## Deposit {#deposit} [if takes_deposit]

A deposit of {deposit in words} is due before the work starts, and counts toward the fees in clause
{#fees}.

## Invoices {#invoices}

Each invoice is due within {pay_days in words} {pay_days: day|days}
[if takes_deposit: , less any of the deposit in clause {#deposit} that remains].

## Late payment [if late_fees]

A charge of {$25 in words} is added to an invoice that is not paid as clause {#invoices} requires.

# Joint and several liability [if client is several]

{client} are each liable for the whole of what is owed under clause {#payment}.

# Confidentiality {#confidentiality} [if confidential]

The Provider{provider: |s} shall not disclose the {client: Client's|Clients'} private information
without {client their} written consent, during this agreement or for {secret_years in words}
{secret_years: year|years} after it ends.

# Ending this agreement

Either side may end this agreement by giving {notice_days in words} {notice_days: day's|days'}
written notice. [if not confidential: Clause {#payment} continues]
[if confidential: Clauses {#payment} and {#confidentiality} continue] to apply afterward.

# Disputes

## Governing law

This agreement is governed by the law of {state}.

// This clause makes no sense without Confidentiality, so the form won't accept it alone.
## Injunction [if injunction]

The Client{client: |s} may ask a court to stop a breach of clause {#confidentiality}.

= SIGNATURES

The Provider{provider: |s}:

{provider signatures}

The Client{client: |s}:

{client signatures}
