At 10:00:00: 4 collected, 0 assigned, 0 awaiting confirmation, 1 unserved

Route of Ada (refuse, up to 2000 kg, until 09:00:00)
  06:12:00  done  500 kg  collect High St (Depot to Cross)
  06:15:00                broke down

Route of Bo (refuse, up to 2000 kg, until 07:45:00)
  06:24:00  done   800 kg  collect Church Rd (Cross to Church)
  06:34:00  done  1200 kg  collect Brook Way (Church to Mill), for Ada
  06:52:00  done  1900 kg  collect Mill Lane (Mill to Cross)
  07:04:00  done     0 kg  unload at the tip
  07:09:00  done     0 kg  park at the depot

The dispatcher's list
  High St     refuse  collected by Ada
  Farm Track  refuse  unserved
  Brook Way   refuse  collected by Bo
  Church Rd   refuse  collected by Bo
  Mill Lane   refuse  collected by Bo

Left for tomorrow
  Farm Track  refuse  no time: Bo
