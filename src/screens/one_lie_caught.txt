The sphinx opens one eye.

Think of a whole number from 1 to 100, traveler, and keep it to yourself.
I will ask 11 questions at most. You may lie to me once.
It will not help you.

Answer y or n, or q to walk away. A range includes both of its ends.

Question 1 (100 numbers still stand)
Is your number 51 or more?
> 
Question 2 (100 numbers still stand)
Is your number from 26 to 75?
> 
Somewhere in the desert, the first numbers sink into the sand.

Question 3 (75 numbers still stand)
Is your number from 38 to 71?
> 
Question 4 (46 numbers still stand)
Is your number from 45 to 70?
> 
Question 5 (26 numbers still stand)
Is your number 41 or more?
> 
Question 6 (19 numbers still stand)
Is your number from 28 to 38?
> 
Question 7 (13 numbers still stand)
Is your number 36 or more?
> 
She leans closer. If you have a lie left, now would be the time.

Question 8 (5 numbers still stand)
Is your number from 38 to 39?
> 
She smiles. Your one lie is spent, traveler. Only the truth is left to you.

Question 9 (4 numbers still stand)
Is your number 38 or more?
> 
Question 10 (2 numbers still stand)
Is your number 37?
> 
The sphinx opens her other eye.

Your number is 37.
You lied once, and hoped that I would not notice:

  Question 3: is it from 38 to 71?
  You said yes.

If you say that I am wrong, tell me your number. If not, press Enter.
> 