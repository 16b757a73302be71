From: <fbl@example.net>
To: <abuse@example.com>
Subject: Complaint about mail from 192.0.2.1
MIME-Version: 1.0
Content-Type: multipart/report; report-type=feedback-report; boundary=part

--part
Content-Type: text/plain

One of our users reported this message as spam.
--part
Content-Type: message/feedback-report

Feedback-Type: abuse
User-Agent: ExampleFBL/1.0
Version: 1
Source-IP: 192.0.2.1
Arrival-Date: Thu, 7 Jan 2027 09:00:00 +0000
Reported-Domain: example.org

--part
Content-Type: message/rfc822

From: <offers@example.org>
Subject: Earn money

Spam
--part--
