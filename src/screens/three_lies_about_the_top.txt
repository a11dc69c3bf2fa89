The sphinx opens one eye.

Think of a whole number from 1 to 1,000, traveler, and keep it to yourself.
I will ask 21 questions at most. You may lie to me three times.
It will not help you.

Answer y or n, or q to walk away. A range includes both of its ends.

Question 1 (1,000 numbers still stand)
Is your number 501 or more?
> 
Question 2 (1,000 numbers still stand)
Is your number from 251 to 750?
> 
Question 3 (1,000 numbers still stand)
Is your number from 126 to 625?
> 
Question 4 (1,000 numbers still stand)
Is your number any of these?
     64 to 312
    555 to 815
> 
Somewhere in the desert, the first numbers sink into the sand.

Question 5 (929 numbers still stand)
Is your number any of these?
     33 to 248
    635 to 879
> 
Question 6 (813 numbers still stand)
Is your number any of these?
     17 to 153
    469 to 924
> 
Question 7 (657 numbers still stand)
Is your number any of these?
      9 to 124
    428 to 954
> 
Question 8 (500 numbers still stand)
Is your number any of these?
      5 to 179
    393 to 973
> 
Question 9 (356 numbers still stand)
Is your number any of these?
      3 to 207
    363 to 984
> 
Question 10 (253 numbers still stand)
Is your number any of these?
      4 to  31
    381 to 977
> 
Question 11 (173 numbers still stand)
Is your number from 329 to 983?
> 
Question 12 (108 numbers still stand)
Is your number any of these?
      3 to 315
    993 or more
> 
So few. I could greet them all by name.

Question 13 (73 numbers still stand)
Is your number any of these?
      4 to 200
    996 or more
> 
Her tail twitches. No number fits all that you have said. You have lied to me.

Question 14 (47 numbers still stand)
Is your number from 4 to 191?
> 
Question 15 (26 numbers still stand)
Is your number from 194 to 999?
> 
Question 16 (15 numbers still stand)
Is your number any of these?
        4 to   193
    1,000
> 
Her claws come out a little. That is two lies, at the least.

Question 17 (9 numbers still stand)
Is your number 6 or more?
> 
Question 18 (4 numbers still stand)
Is your number from 4 to 5?
> 
Question 19 (3 numbers still stand)
Is your number 4 or more?
> 
She smiles. Three lies are spent, traveler. Only the truth is left to you.

Question 20 (3 numbers still stand)
Is your number 1,000?
> 
The sphinx opens her other eye.

Your number is 1,000.
You lied three times, for all the good that it did you:

  Question 1: is it 501 or more?
  You said no.

  Question 9: is it from 3 to 207, or from 363 to 984?
  You said yes.

  Question 17: is it 6 or more?
  You said no.

If you say that I am wrong, tell me your number. If not, press Enter.
> 