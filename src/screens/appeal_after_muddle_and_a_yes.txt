The sphinx opens one eye.

Think of a whole number from 1 to 100, traveler, and keep it to yourself.
I will ask 11 questions at most. You may lie to me once.
It will not help you.

Answer y or n, or q to walk away. A range includes both of its ends.

Question 1 (100 numbers still stand)
Is your number 51 or more?
> 
Question 2 (100 numbers still stand)
Is your number from 26 to 75?
> 
Somewhere in the desert, the first numbers sink into the sand.

Question 3 (75 numbers still stand)
Is your number from 38 to 71?
> 
Question 4 (46 numbers still stand)
Is your number from 45 to 70?
> 
Question 5 (33 numbers still stand)
Is your number from 48 to 63?
> 
Question 6 (19 numbers still stand)
Is your number from 50 to 60?
> 
She leans closer. If you have a lie left, now would be the time.

Question 7 (9 numbers still stand)
Is your number 49 or more?
> 
Question 8 (6 numbers still stand)
Is your number 50 or more?
> 
She smiles. Your one lie is spent, traveler. Only the truth is left to you.

Question 9 (5 numbers still stand)
Is your number 62 or more?
> 
Question 10 (2 numbers still stand)
Is your number 63?
> 
The sphinx opens her other eye.

Your number is 62.
You lied once, and hoped that I would not notice:

  Question 1: is it 51 or more?
  You said no.

If you say that I am wrong, tell me your number. If not, press Enter.
> Give me a whole number from 1 to 100, or press Enter.
> Give me a whole number from 1 to 100, or press Enter.
> Give me a whole number from 1 to 100, or press Enter.
> 
Then you lied 2 times, and the sphinx allows one:

  Question 1: is it 51 or more?
  You said no.

  Question 5: is it from 48 to 63?
  You said yes.

She eats you.
