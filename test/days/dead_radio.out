At 07:08:00: 0 collected, 6 assigned, 0 awaiting confirmation, 0 unserved

Route of Ada (refuse, up to 2000 kg, until 12:00:00)
  06:05:00      broke down

Route of Bo (refuse, up to 2000 kg, until 12:00:00)
  06:30:00  done     100 kg  collect High St (Depot to Cross)
  07:00:00  done     200 kg  collect Mill Lane (Cross to Mill)
  07:30:00  planned  300 kg  collect Brook Way (Mill to Depot)
  07:36:00  planned    0 kg  unload at the tip
  07:36:00  planned    0 kg  park at the depot

Route of Cy (refuse, up to 2000 kg, until 12:00:00)
  07:30:00  planned  100 kg  collect Moor Lane (Moor to Farm)
  07:40:00  planned  200 kg  collect Farm Track (Farm to Moor), for Ada
  08:21:00  planned  300 kg  collect Church Rd (Cross to Church), for Di
  08:58:00  planned    0 kg  unload at the pit
  08:58:00  planned    0 kg  park at the depot

Route of Di (refuse, up to 2000 kg, until 12:00:00)
  07:05:00      broke down

The dispatcher's list
  Farm Track  refuse  assigned to Cy
  High St     refuse  assigned to Bo
  Mill Lane   refuse  assigned to Bo
  Brook Way   refuse  assigned to Bo
  Moor Lane   refuse  assigned to Cy
  Church Rd   refuse  assigned to Cy

What the dispatcher hasn't heard
  High St    refuse  Bo has collected it
  Mill Lane  refuse  Bo has collected it

Unserved so far
  none
