report 2027-01-08
position time=18:00 lat=-72.2530 lon=131.2117 altitude=2885 km=716.9
fuel vehicle=T1 litres=801.0 hours=4221.5
fuel vehicle=T2 litres=776.5 hours=3888.0
fuel vehicle=sled litres=39480.0
fault vehicle=T2 state=watching note="Left track tensioner is weeping oil, topped up at noon"
urgent fault vehicle=T1 state=stopped note="Alternator failed, need a spare"
weather time=18:00 temp=-34.0 wind=18 sky=drifting
remark note="Sastrugi up to a metre high for the last 20 km. Everyone is well."
