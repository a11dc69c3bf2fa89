The sphinx opens one eye.

Think of a whole number from 1 to 100, traveler, and keep it to yourself.
I will ask 14 questions at most. You may lie to me twice.
It will not help you.

Answer y or n, or q to walk away. A range includes both of its ends.

Question 1 (100 numbers still stand)
Is your number 51 or more?
> 
Question 2 (100 numbers still stand)
Is your number from 26 to 75?
> 
Question 3 (100 numbers still stand)
Is your number any of these?
     8 to 62
    99 or more
> 
Somewhere in the desert, the first numbers sink into the sand.

Question 4 (82 numbers still stand)
Is your number any of these?
    39 to 68
    91 or more
> 
Question 5 (68 numbers still stand)
Is your number any of these?
    35 to 71
    85 or more
> 
Question 6 (52 numbers still stand)
Is your number from 71 to 95?
> 
Question 7 (38 numbers still stand)
Is your number any of these?
    58 to 64
    70 or more
> 
Question 8 (20 numbers still stand)
Is your number from 55 to 68?
> 
Question 9 (15 numbers still stand)
Is your number from 65 to 69?
> 
Her tail twitches. No number fits all that you have said. You have lied to me.

Question 10 (11 numbers still stand)
Is your number from 51 to 69?
> 
She leans closer. If you have a lie left, now would be the time.

Question 11 (7 numbers still stand)
Is your number 69 or more?
> 
She smiles. Two lies are spent, traveler. Only the truth is left to you.

Question 12 (5 numbers still stand)
Is your number 38 or more?
> 
Question 13 (3 numbers still stand)
Is your number 37?
> 
The sphinx opens her other eye.

Your number is 37.
You lied twice, for all the good that it did you:

  Question 1: is it 51 or more?
  You said yes.

  Question 3: is it from 8 to 62, or 99 or more?
  You said no.

If you say that I am wrong, tell me your number. If not, press Enter.
> 