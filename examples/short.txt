? client  parties  Who is the client?
? secret  yes/no   Include confidentiality?
? fee     dollars  What is the fee?

= AGREEMENT

{client} {client: hires|hire} us, for the fee in clause {#fee}.

# Confidentiality {#secrets} [if secret]
We will keep {client their} secrets.

# Fee {#fee}
The fee is {fee in words} [if secret: , which covers clause {#secrets}].
