# Task Packs for Small Phones

An HTTP service that puts together packs of paid, offline work to fit a phone's storage and data.
