The sphinx opens one eye.

Think of a whole number from 1 to 100, traveler, and keep it to yourself.
I will ask 14 questions at most. You may lie to me twice.
It will not help you.

Answer y or n, or q to walk away. A range includes both of its ends.

Question 1 (100 numbers still stand)
Is your number 51 or more?
> 
Question 2 (100 numbers still stand)
Is your number from 26 to 75?
> 
Question 3 (100 numbers still stand)
Is your number any of these?
    38 to 73
    94 or more
> 
Somewhere in the desert, the first numbers sink into the sand.

Question 4 (82 numbers still stand)
Is your number any of these?
    21 to 43
    66 or more
> 
Question 5 (62 numbers still stand)
Is your number any of these?
    41 to 71
    97 or more
> 
Question 6 (52 numbers still stand)
Is your number any of these?
    43 to 58
    69 or more
> 
Question 7 (38 numbers still stand)
Is your number any of these?
    42 to 59
    66 or more
> 
Question 8 (27 numbers still stand)
Is your number 41 or more?
> 
Question 9 (15 numbers still stand)
Is your number from 42 to 67?
> 
Her tail twitches. No number fits all that you have said. You have lied to me.

Question 10 (11 numbers still stand)
Is your number from 42 to 62?
> 
She leans closer. If you have a lie left, now would be the time.

Question 11 (7 numbers still stand)
Is your number 64 or more?
> 
She smiles. Two lies are spent, traveler. Only the truth is left to you.

Question 12 (5 numbers still stand)
Is your number 66 or more?
> 
Question 13 (3 numbers still stand)
Is your number 65?
> 
Question 14 (2 numbers still stand)
Is your number 64?
> 
The sphinx opens her other eye.

Your number is 64.
You lied twice, for all the good that it did you:

  Question 1: is it 51 or more?
  You said no.

  Question 4: is it from 21 to 43, or 66 or more?
  You said yes.

If you say that I am wrong, tell me your number. If not, press Enter.
> Give me a whole number from 1 to 100, or press Enter.
> 
That is what I said.
