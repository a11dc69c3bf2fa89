The sphinx opens one eye.

Think of a whole number from 1 to 1,000, traveler, and keep it to yourself.
I will ask 10 questions at most. You may not lie to me.

Answer y or n, or q to walk away. A range includes both of its ends.

Question 1 (1,000 numbers still stand)
Is your number 501 or more?
> 
Somewhere in the desert, the first numbers sink into the sand.

Question 2 (500 numbers still stand)
Is your number 751 or more?
> 
Question 3 (250 numbers still stand)
Is your number 876 or more?
> 
Question 4 (125 numbers still stand)
Is your number 939 or more?
> 
So few. I could greet them all by name.

Question 5 (62 numbers still stand)
Is your number 970 or more?
> 
Question 6 (31 numbers still stand)
Is your number 986 or more?
> 
Question 7 (15 numbers still stand)
Is your number 994 or more?
> 
Question 8 (7 numbers still stand)
Is your number 998 or more?
> 
Question 9 (3 numbers still stand)
Is your number 1,000?
> 
The sphinx opens her other eye.

Your number is 1,000.
You never lied. How rare, and how dull.

If you say that I am wrong, tell me your number. If not, press Enter.
> 