From ann@example.com Fri Jan  1 09:00:00 2027
From: Ann Lee <ann@example.com>
To: me@example.org
Subject: Happy new year
Message-ID: <1@example.com>

And many more.

From ann@example.com Wed Jan  6 08:00:00 2027
From: Ann Lee <Ann@Example.com>
To: me@example.org
Subject: Re: Lunch?
Message-ID: <3@example.com>
In-Reply-To: <2@example.com>

Are you there?

From ann@example.com Mon Jan  4 10:00:00 2027
From: Ann Lee <ann@example.com>
To: me@example.org
Subject: Lunch?
Message-ID: <2@example.com>

How about Thursday?

From dev-bounces@example.net Mon Jan  4 11:30:00 2027
From: Bob <bob@example.net>
To: dev@example.net
Subject: [dev] Release plan
Message-ID: <4@example.net>
List-Id: <dev.example.net>

Here it is.

From offers@shop.example Tue Jan  5 06:00:00 2027
From: Shop <offers@shop.example>
To: me@example.org
Subject: Winter sale
Message-ID: <5@shop.example>
Precedence: bulk

Everything must go.

From cho@example.com Tue Jan  5 07:15:00 2027
From: Cho <cho@example.com>
To: me@example.org
Subject: Out of office
Message-ID: <6@example.com>
Auto-Submitted: auto-replied

I'm away too.

From me@example.org Thu Jan  7 12:00:00 2027
From: me@example.org
To: me@example.org
Subject: Note to self
Message-ID: <7@example.org>

Buy stamps.

From ann@example.com Mon Jan 11 10:00:00 2027
From: Ann Lee <ann@example.com>
To: me@example.org
Subject: Next week, then
Message-ID: <8@example.com>

Tell me when you're back.

