In 3 days:
       277  messages sent
        56  messages lost
        46  messages missed by a node that was down or offline
        25  crashes
         1  crashes of the record between saving and replying
        31  submissions accepted
        17  submissions turned away as conflicts
        33  retries answered with the recorded response
         8  reuses of a key refused
         9  resolutions saved
Every rule held.
