# Notes

## Rules that must always hold
1. However I spell a day, I get the same date, even when its week belongs to the neighboring year. A day that doesn't exist is refused, and never rolled over.
2. If my text gives no offset, the result has none, and is never treated as universal time.
3. A fraction of an hour or a minute comes to exactly the time that I wrote, with no digit rounded or dropped.
4. I never get an interval that ends before it starts.
5. A shortened end takes what it leaves out from its start, and keeps what it gives.
6. I never get a value from a form that my profile doesn't permit.
7. No text, however odd or long, crashes or hangs my program.
