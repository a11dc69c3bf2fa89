The sphinx opens one eye.

Think of a whole number from 1 to 1,000,000, traveler, and keep it to yourself.
I will ask 20 questions at most. You may not lie to me.

Answer y or n, or q to walk away. A range includes both of its ends.

Question 1 (1,000,000 numbers still stand)
Is your number 500,001 or more?
> 
Somewhere in the desert, the first numbers sink into the sand.

Question 2 (500,000 numbers still stand)
Is your number 250,001 or more?
> 
Question 3 (250,000 numbers still stand)
Is your number 125,001 or more?
> 
Question 4 (125,000 numbers still stand)
Is your number 62,501 or more?
> 
Nine in ten are dust. I have not yet had to move a paw.

Question 5 (62,500 numbers still stand)
Is your number 31,251 or more?
> 
Question 6 (31,250 numbers still stand)
Is your number 15,626 or more?
> 
Question 7 (15,625 numbers still stand)
Is your number 7,814 or more?
> 
A man from Thebes got this far. He was sure of himself too.

Question 8 (7,813 numbers still stand)
Is your number 3,908 or more?
> 
Question 9 (3,907 numbers still stand)
Is your number 1,955 or more?
> 
Question 10 (1,954 numbers still stand)
Is your number 978 or more?
> 
The wind is dropping. I can hear your number breathing.

Question 11 (977 numbers still stand)
Is your number 490 or more?
> 
Question 12 (489 numbers still stand)
Is your number 246 or more?
> 
Question 13 (245 numbers still stand)
Is your number 124 or more?
> 
Question 14 (123 numbers still stand)
Is your number 63 or more?
> 
So few. I could greet them all by name.

Question 15 (62 numbers still stand)
Is your number 32 or more?
> 
Question 16 (31 numbers still stand)
Is your number 17 or more?
> 
Question 17 (16 numbers still stand)
Is your number 9 or more?
> 
Question 18 (8 numbers still stand)
Is your number 5 or more?
> 
Question 19 (4 numbers still stand)
Is your number 3 or more?
> 
Question 20 (2 numbers still stand)
Is your number 2?
> 
The sphinx opens her other eye.

Your number is 1.
You never lied. How rare, and how dull.

If you say that I am wrong, tell me your number. If not, press Enter.
> 