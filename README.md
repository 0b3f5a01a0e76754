# Telethon Patience Line

A waiting line for a telethon's donors, served over TCP. SPEC.md says what it's to become.

So far a donor can send `call` to join the line, and a volunteer can sign in, answer and talk to them. A producer can start appeals, and see their counts, their estimated losses and the curve of patience.
