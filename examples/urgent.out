At 10:00:00: 4 collected, 0 assigned, 0 awaiting confirmation, 1 unserved

Route of Ada (refuse, up to 2000 kg, until 09:00:00)
  06:12:00  done  500 kg  collect High St (Depot to Cross)
  06:15:00                broke down

Route of Bo (refuse, up to 2000 kg, until 07:45:00)
  06:24:00  done   800 kg  collect Church Rd (Cross to Church)
  06:49:00  done  1700 kg  collect Farm Track (Church to Farm), for Ada
  07:13:00  done     0 kg  unload at the tip
  07:38:00  done   700 kg  collect Mill Lane (Cross to Mill)
  07:53:00  done     0 kg  unload at the tip
  07:58:00  done     0 kg  park at the depot

The dispatcher's list
  High St     refuse  collected by Ada
  Farm Track  refuse  collected by Bo
  Brook Way   refuse  unserved
  Church Rd   refuse  collected by Bo
  Mill Lane   refuse  collected by Bo

Urgent streets
  Farm Track  refuse  done by Bo at 06:49:00

Overtime
  Bo  13m00s

Left for tomorrow
  Brook Way  refuse  no time: Bo
