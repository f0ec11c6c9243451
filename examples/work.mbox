From hr@corp.example Tue Jan  5 09:00:00 2027
From: HR <hr@corp.example>
To: all-staff@corp.example
Subject: Car park closed

Please take the bus.

From pat@big.example Tue Jan  5 14:00:00 2027
From: Pat <pat@big.example>
To: me@corp.example
Subject: Order

Has it shipped?

From hr@corp.example Wed Jan  6 09:00:00 2027
From: HR <hr@corp.example>
To: me@corp.example
Subject: Your contract

It's ready to sign.

From sales@vendor.example Wed Jan  6 10:00:00 2027
From: Sales <sales@vendor.example>
To: me@corp.example
Subject: A quick call?

What's your number?

From prize@lucky.example Wed Jan  6 11:00:00 2027
From: prize@lucky.example
To: me@corp.example
Subject: You won
X-Spam-Status: Yes, score=9

Claim it now.

