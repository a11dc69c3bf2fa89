The sphinx opens one eye.

Think of a whole number from 1 to 1,000,000, traveler, and keep it to yourself.
I will ask 20 questions at most. You may not lie to me.

Answer y or n, or q to walk away. A range includes both of its ends.

Question 1 (1,000,000 numbers still stand)
Is your number from 500,001 to 1,000,000?
> 
Somewhere in the desert, the first numbers sink into the sand.

Question 2 (500,000 numbers still stand)
Is your number from 250,001 to 500,000?
> 
Question 3 (250,000 numbers still stand)
Is your number from 125,001 to 250,000?
> 
Question 4 (125,000 numbers still stand)
Is your number from 62,501 to 125,000?
> 
Nine in ten are dust. I have not yet had to move a paw.

Question 5 (62,500 numbers still stand)
Is your number from 31,251 to 62,500?
> 
Question 6 (31,250 numbers still stand)
Is your number from 15,626 to 31,250?
> 
Question 7 (15,625 numbers still stand)
Is your number from 7,814 to 15,625?
> 
A man from Thebes got this far. He was sure of himself too.

Question 8 (7,813 numbers still stand)
Is your number from 3,908 to 7,813?
> 
Question 9 (3,907 numbers still stand)
Is your number from 1,955 to 3,907?
> 
Question 10 (1,954 numbers still stand)
Is your number from 978 to 1,954?
> 
The wind is dropping. I can hear your number breathing.

Question 11 (977 numbers still stand)
Is your number from 490 to 977?
> 
Question 12 (489 numbers still stand)
Is your number from 246 to 489?
> 
Question 13 (245 numbers still stand)
Is your number from 124 to 245?
> 
Question 14 (123 numbers still stand)
Is your number from 63 to 123?
> 
So few. I could greet them all by name.

Question 15 (62 numbers still stand)
Is your number from 32 to 62?
> 
Question 16 (31 numbers still stand)
Is your number from 17 to 31?
> 
Question 17 (16 numbers still stand)
Is your number from 9 to 16?
> 
Question 18 (8 numbers still stand)
Is your number from 5 to 8?
> 
Question 19 (4 numbers still stand)
Is your number from 3 to 4?
> 
Question 20 (2 numbers still stand)
Is your number 2?
> 
The sphinx opens her other eye.

Your number is 1.
You never lied. How rare, and how dull.

If you say that I am wrong, tell me your number. If not, press Enter.
> 