06:05:01 Ada > dispatcher: report 1, collected 0 streets, and broke down [+1s]
06:05:02 dispatcher > Ada: noted report 1 [+1s]
06:05:02 dispatcher > Bo: bid on 1 street [+1s]
06:05:02 dispatcher > Cy: bid on 1 street [lost]
06:05:03 Bo > dispatcher: bids on 1 of 1 street, from 9m00s for Mill Lane [+1s]
06:05:27 dispatcher > Cy: bid on 1 street [lost]
06:05:52 dispatcher > Cy: bid on 1 street [lost]

At 06:06:00: 0 collected, 2 assigned, 0 awaiting confirmation, 1 unserved

Route of Ada (refuse, up to 2000 kg, until 07:00:00)
  06:05:00      broke down

Route of Bo (refuse, up to 2000 kg, until 08:00:00)
  06:30:00  planned  100 kg  collect High St (Depot to Cross)
  06:37:00  planned    0 kg  unload at the tip
  06:37:00  planned    0 kg  park at the depot

Route of Cy (refuse, up to 2000 kg, until 08:00:00)
  06:30:00  planned  100 kg  collect Moor Lane (Depot to Moor)
  06:45:00  planned    0 kg  unload at the tip
  06:45:00  planned    0 kg  park at the depot

The dispatcher's list
  Mill Lane  refuse  unserved
  High St    refuse  assigned to Bo
  Moor Lane  refuse  assigned to Cy

Unserved so far
  Mill Lane  refuse  bidding: Bo; no current bid: Cy
