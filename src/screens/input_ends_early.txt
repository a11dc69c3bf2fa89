The sphinx opens one eye.

Think of a whole number from 1 to 10, traveler, and keep it to yourself.
I will ask 4 questions at most. You may not lie to me.

Answer y or n, or q to walk away. A range includes both of its ends.

Question 1 (10 numbers still stand)
Is your number 6 or more?
> 
Somewhere in the desert, the first numbers sink into the sand.

Question 2 (5 numbers still stand)
Is your number 4 or more?
> 
Question 3 (2 numbers still stand)
Is your number 5?
> 