The sphinx opens one eye.

Think of a whole number from 1 to 100, traveler, and keep it to yourself.
I will ask 7 questions at most. You may not lie to me.

Answer y or n, or q to walk away. A range includes both of its ends.

Question 1 (100 numbers still stand)
Is your number 51 or more?
> 
Somewhere in the desert, the first numbers sink into the sand.

Question 2 (50 numbers still stand)
Is your number 26 or more?
> 
Question 3 (25 numbers still stand)
Is your number 39 or more?
> 
Question 4 (12 numbers still stand)
Is your number 45 or more?
> 
Question 5 (6 numbers still stand)
Is your number 42 or more?
> 
Question 6 (3 numbers still stand)
Is your number 44?
> 
Question 7 (2 numbers still stand)
Is your number 43?
> 
The sphinx opens her other eye.

Your number is 42.
You never lied. How rare, and how dull.

If you say that I am wrong, tell me your number. If not, press Enter.
> Give me a whole number from 1 to 100, or press Enter.
> 