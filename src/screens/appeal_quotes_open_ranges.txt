The sphinx opens one eye.

Think of a whole number from 1 to 10, traveler, and keep it to yourself.
I will ask 7 questions at most. You may lie to me once.
It will not help you.

Answer y or n, or q to walk away. A range includes both of its ends.

Question 1 (10 numbers still stand)
Is your number 6 or more?
> 
Question 2 (10 numbers still stand)
Is your number 8 or more?
> 
Somewhere in the desert, the first numbers sink into the sand.

Question 3 (5 numbers still stand)
Is your number 9 or more?
> 
Question 4 (5 numbers still stand)
Is your number from 8 to 9?
> 
She smiles. Your one lie is spent, traveler. Only the truth is left to you.

Question 5 (4 numbers still stand)
Is your number 8 or more?
> 
Question 6 (2 numbers still stand)
Is your number 7?
> 
The sphinx opens her other eye.

Your number is 6.
You lied once, and hoped that I would not notice:

  Question 2: is it 8 or more?
  You said yes.

If you say that I am wrong, tell me your number. If not, press Enter.
> 
Then you lied 2 times, and the sphinx allows one:

  Question 1: is it 6 or more?
  You said yes.

  Question 2: is it 8 or more?
  You said yes.

She eats you.
