{"beacon":"ADCD0228C500401","pass":"S13-30977","time":"2027-01-07T10:02:00Z","a":{"lat":55.104,"lon":-24.66,"radius_m":4000},"b":{"lat":57.538,"lon":-9.161,"radius_m":4000}}
