The sphinx opens one eye.

Think of a whole number from 1 to 10, traveler, and keep it to yourself.
I will ask 10 questions at most. You may lie to me twice.
It will not help you.

Answer y or n, or q to walk away. A range includes both of its ends.

Question 1 (10 numbers still stand)
Is your number 6 or more?
> 
Question 2 (10 numbers still stand)
Is your number from 2 to 7?
> 
Question 3 (10 numbers still stand)
Is your number from 2 to 6?
> 
Question 4 (10 numbers still stand)
Is your number from 5 to 7?
> 
Her tail twitches. No number fits all that you have said. You have lied to me.

Question 5 (9 numbers still stand)
Is your number from 4 to 8?
> 
Question 6 (7 numbers still stand)
Is your number from 7 to 9?
> 
Question 7 (5 numbers still stand)
Is your number 9 or more?
> 
Question 8 (2 numbers still stand)
Is your number 10?
> 
The sphinx opens her other eye.

Your number is 10.
You lied once, and hoped that I would not notice:

  Question 2: is it from 2 to 7?
  You said yes.

If you say that I am wrong, tell me your number. If not, press Enter.
> 
That is what I said.
