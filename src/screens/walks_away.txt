The sphinx opens one eye.

Think of a whole number from 1 to 1,000,000, traveler, and keep it to yourself.
I will ask 33 questions at most. You may lie to me three times.
It will not help you.

Answer y or n, or q to walk away. A range includes both of its ends.

Question 1 (1,000,000 numbers still stand)
Is your number 500,001 or more?
> 
Question 2 (1,000,000 numbers still stand)
Is your number from 250,001 to 750,000?
> 
Question 3 (1,000,000 numbers still stand)
Is your number from 375,001 to 875,000?
> 
Question 4 (1,000,000 numbers still stand)
Is your number any of these?
     62,501 to 312,500
    562,501 to 812,500
> 
Somewhere in the desert, the first numbers sink into the sand.

Question 5 (937,500 numbers still stand)
Is your number any of these?
    125,001 to 281,250
    562,501 to 937,500
> 
Go, then. I have three thousand years to spare.
