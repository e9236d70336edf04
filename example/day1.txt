report 2027-01-07
position time=18:00 lat=-71.4821 lon=132.9054 altitude=2710 km=612.4
fuel vehicle=T1 litres=812.5 hours=4210.5
fuel vehicle=T2 litres=790.0 hours=3877.0
fuel vehicle=sled litres=41250.0
fault vehicle=T2 state=watching note="Left track tensioner is weeping oil, topped up at noon"
weather time=18:00 temp=-31.5 wind=12 sky=clear
