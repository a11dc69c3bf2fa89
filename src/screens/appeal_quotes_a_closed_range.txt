The sphinx opens one eye.

Think of a whole number from 1 to 100, traveler, and keep it to yourself.
I will ask 11 questions at most. You may lie to me once.
It will not help you.

Answer y or n, or q to walk away. A range includes both of its ends.

Question 1 (100 numbers still stand)
Is your number 51 or more?
> 
Question 2 (100 numbers still stand)
Is your number from 26 to 75?
> 
Somewhere in the desert, the first numbers sink into the sand.

Question 3 (75 numbers still stand)
Is your number from 63 to 96?
> 
Question 4 (54 numbers still stand)
Is your number from 30 to 56?
> 
Question 5 (33 numbers still stand)
Is your number from 60 to 75?
> 
Question 6 (20 numbers still stand)
Is your number from 58 to 99?
> 
Question 7 (14 numbers still stand)
Is your number 55 or more?
> 
She smiles. Your one lie is spent, traveler. Only the truth is left to you.

Question 8 (9 numbers still stand)
Is your number 52 or more?
> 
Question 9 (5 numbers still stand)
Is your number 29 or more?
> 
Question 10 (3 numbers still stand)
Is your number 28?
> 
Question 11 (2 numbers still stand)
Is your number 27?
> 
The sphinx opens her other eye.

Your number is 26.
You lied once, and hoped that I would not notice:

  Question 1: is it 51 or more?
  You said yes.

If you say that I am wrong, tell me your number. If not, press Enter.
> 
Then you lied 2 times, and the sphinx allows one:

  Question 1: is it 51 or more?
  You said yes.

  Question 2: is it from 26 to 75?
  You said yes.

She eats you.
