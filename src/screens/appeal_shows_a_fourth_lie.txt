The sphinx opens one eye.

Think of a whole number from 1 to 1,000,000, traveler, and keep it to yourself.
I will ask 33 questions at most. You may lie to me three times.
It will not help you.

Answer y or n, or q to walk away. A range includes both of its ends.

Question 1 (1,000,000 numbers still stand)
Is your number 500,001 or more?
> 
Question 2 (1,000,000 numbers still stand)
Is your number from 250,001 to 750,000?
> 
Question 3 (1,000,000 numbers still stand)
Is your number from 125,001 to 625,000?
> 
Question 4 (1,000,000 numbers still stand)
Is your number any of these?
    187,501 to 437,500
    687,501 to 937,500
> 
Somewhere in the desert, the first numbers sink into the sand.

Question 5 (937,500 numbers still stand)
Is your number any of these?
    218,751 to 375,000
    687,501 or more
> 
Question 6 (812,500 numbers still stand)
Is your number any of these?
     93,751 to 234,375
    328,126 to 781,250
> 
Question 7 (656,250 numbers still stand)
Is your number any of these?
     93,738 to 242,187
    296,872 to 820,312
> 
Question 8 (499,987 numbers still stand)
Is your number any of these?
     74,201 to 246,093
    277,339 to 855,470
> 
Question 9 (363,263 numbers still stand)
Is your number any of these?
     46,878 to 248,046
    265,619 to 882,809
> 
Question 10 (253,903 numbers still stand)
Is your number any of these?
     19,532 to 249,023
    258,787 to 902,347
> 
Question 11 (171,872 numbers still stand)
Is your number any of these?
     42,960 to 248,534
    262,688 to 889,161
> 
Question 12 (113,291 numbers still stand)
Is your number any of these?
    248,291 to 264,884
    268,784 to 867,438
> 
Nine in ten are dust. I have not yet had to move a paw.

Question 13 (73,004 numbers still stand)
Is your number any of these?
    248,413 to 263,663
    274,157 to 295,407
> 
Question 14 (46,149 numbers still stand)
Is your number any of these?
    248,352 to 264,334
    270,855 to 863,403
> 
Question 15 (28,691 numbers still stand)
Is your number any of these?
    248,383 to 263,971
    272,844 to 857,047
> 
Question 16 (17,590 numbers still stand)
Is your number any of these?
    248,368 to 264,170
    271,664 to 861,223
> 
Question 17 (10,652 numbers still stand)
Is your number any of these?
    248,376 to 264,066
    272,358 to 858,551
> 
A man from Thebes got this far. He was sure of himself too.

Question 18 (6,377 numbers still stand)
Is your number any of these?
    248,380 to 264,010
    272,758 to 273,973
> 
Question 19 (3,782 numbers still stand)
Is your number any of these?
    248,378 to 264,040
    272,529 to 857,905
> 
Question 20 (2,225 numbers still stand)
Is your number any of these?
    248,377 to 264,056
    272,400 to 858,538
> 
Question 21 (1,294 numbers still stand)
Is your number any of these?
    248,377 to 264,097
    271,987 or more
> 
The wind is dropping. I can hear your number breathing.

Question 22 (748 numbers still stand)
Is your number any of these?
    248,373 to 264,134
    271,764 or more
> 
Question 23 (423 numbers still stand)
Is your number any of these?
    248,376 to 264,113
    271,892 or more
> 
Her tail twitches. No number fits all that you have said. You have lied to me.

Question 24 (237 numbers still stand)
Is your number any of these?
    248,375 to 264,126
    271,816 or more
> 
Question 25 (133 numbers still stand)
Is your number any of these?
    248,376 to 264,120
    271,857 or more
> 
So few. I could greet them all by name.

Question 26 (79 numbers still stand)
Is your number from 264,116 to 271,888?
> 
Her claws come out a little. That is two lies, at the least.

Question 27 (47 numbers still stand)
Is your number from 264,118 to 271,870?
> 
Question 28 (26 numbers still stand)
Is your number from 264,120 to 271,864?
> 
Question 29 (17 numbers still stand)
Is your number 264,125 or more?
> 
She smiles. Three lies are spent, traveler. Only the truth is left to you.

Question 30 (11 numbers still stand)
Is your number 271,860 or more?
> 
Question 31 (6 numbers still stand)
Is your number 271,857 or more?
> 
Question 32 (3 numbers still stand)
Is your number 264,126?
> 
Question 33 (2 numbers still stand)
Is your number 264,125?
> 
The sphinx opens her other eye.

Your number is 264,120.
You lied three times, for all the good that it did you:

  Question 2: is it from 250,001 to 750,000?
  You said no.

  Question 17: is it from 248,376 to 264,066, or from 272,358 to 858,551?
  You said yes.

  Question 29: is it 264,125 or more?
  You said yes.

If you say that I am wrong, tell me your number. If not, press Enter.
> Give me a whole number from 1 to 1,000,000, or press Enter.
> 
Then you lied 4 times, and the sphinx allows three:

  Question 2: is it from 250,001 to 750,000?
  You said no.

  Question 9: is it from 46,878 to 248,046, or from 265,619 to 882,809?
  You said no.

  Question 17: is it from 248,376 to 264,066, or from 272,358 to 858,551?
  You said yes.

  Question 25: is it from 248,376 to 264,120, or 271,857 or more?
  You said yes.

She eats you.
