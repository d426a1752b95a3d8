{
  "processes": [
    {
      "id": 0,
      "name": "app"
    },
    {
      "id": 1,
      "name": "pager"
    },
    {
      "id": 2,
      "name": "disk"
    }
  ],
  "messages": [
    {
      "label": "write",
      "kind": "queued",
      "from": 0,
      "to": 2,
      "send_row": 0,
      "arrival_row": 0
    },
    {
      "label": "fault",
      "kind": "blocking",
      "from": 0,
      "to": 1,
      "send_row": 1,
      "arrival_row": 1
    },
    {
      "label": "read",
      "kind": "blocking",
      "from": 1,
      "to": 2,
      "send_row": 2,
      "arrival_row": 2
    },
    {
      "label": "data",
      "kind": "queued",
      "from": 2,
      "to": 1,
      "send_row": 3,
      "arrival_row": 3
    },
    {
      "label": "resume",
      "kind": "queued",
      "from": 1,
      "to": 0,
      "send_row": 4,
      "arrival_row": 4
    }
  ]
}
