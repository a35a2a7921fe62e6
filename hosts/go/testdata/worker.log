waiting for jobs
Traceback (most recent call last):
  File "worker.py", line 3, in price
KeyError: 'bolts'

During handling of the above exception, another exception occurred:

Traceback (most recent call last):
  File "worker.py", line 5, in price
ValueError: no price
restarting
