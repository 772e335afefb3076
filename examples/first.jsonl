{"beacon":"ADCD0228C500401","pass":"S11-48213","time":"2027-01-07T09:15:00Z","a":{"lat":57.512,"lon":-9.204,"radius_m":5000},"b":{"lat":58.93,"lon":3.871,"radius_m":5000}}
