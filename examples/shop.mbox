From forms@shop.example Tue Jan  5 09:00:00 2027
From: Web form <forms@shop.example>
Reply-To: Cho <cho@z.example>
To: me@shop.example
Subject: Opening hours

Are you open on Sundays?

From forms@shop.example Tue Jan  5 10:00:00 2027
From: Web form <forms@shop.example>
Reply-To: dan@w.example
To: me@shop.example
Subject: Delivery

Do you ship abroad?

From forms@shop.example Wed Jan  6 09:00:00 2027
From: Web form <forms@shop.example>
Reply-To: Cho <cho@z.example>
To: me@shop.example
Subject: Opening hours again

And on Mondays?
