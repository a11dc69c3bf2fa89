The sphinx opens one eye.

Think of a whole number from 1 to 1,000, traveler, and keep it to yourself.
I will ask 14 questions at most. You may lie to me once.
It will not help you.

Answer y or n, or q to walk away. A range includes both of its ends.

Question 1 (1,000 numbers still stand)
Is your number 501 or more?
> 
Question 2 (1,000 numbers still stand)
Is your number from 251 to 750?
> I am the one who speaks in riddles. Say y or n, or q to walk away.
> I am the one who speaks in riddles. Say y or n, or q to walk away.
> 
Somewhere in the desert, the first numbers sink into the sand.

Question 3 (750 numbers still stand)
Is your number from 501 to 875?
> 
Go, then. I have three thousand years to spare.
