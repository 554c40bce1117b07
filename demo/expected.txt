Reorder: accepted, with 2 allowances
  max_quantity at $.lines["jam"].quantity, excess 2: inherited
  max_quantity at $.lines["tea"].quantity, excess 15: inherited
Order more: refused
  max_quantity at $.lines["jam"].quantity, excess 3: worsened from 2
  max_quantity at $.lines["tea"].quantity, excess 15: new
Order less: accepted, with 1 allowance
  max_quantity at $.lines["tea"].quantity, excess 10: improved from 15
  max_quantity at $.lines["jam"].quantity: fixed
Change back: refused
  max_quantity at $.lines["jam"].quantity, excess 2: new
  max_quantity at $.lines["tea"].quantity, excess 15: worsened from 10
The baseline is now [{"rule":"max_quantity","location":"$.lines[\"tea\"].quantity","excess":10,"term":"2027-03-31"}]
Add milk in April: refused
  max_quantity at $.lines["tea"].quantity, excess 10: expired after 2027-03-31
Comply: accepted, with 0 allowances
  max_quantity at $.lines["tea"].quantity: fixed
