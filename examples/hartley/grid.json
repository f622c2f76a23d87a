{
  "assumptions": {
    "mother": {
      "youngest": 14,
      "oldest": 50
    },
    "father": {
      "youngest": 14,
      "oldest": 80
    },
    "after_fathers_death": 10,
    "longest_life": 110
  },
  "people": [
    {
      "id": 1,
      "name": "Thomas Hartley"
    },
    {
      "id": 2,
      "name": "Ann Hartley"
    },
    {
      "id": 3,
      "name": "William Hartley",
      "mother": 2,
      "father": 1
    },
    {
      "id": 4,
      "name": "Mary Hartley",
      "mother": 2,
      "father": 1
    },
    {
      "id": 5,
      "name": "George Hartley",
      "mother": 2,
      "father": 1
    },
    {
      "id": 6,
      "name": "Ellen Hartley",
      "mother": 4
    }
  ],
  "sources": [
    {
      "title": "Grandfather's will",
      "date": "12 Nov 1846",
      "tolerance_months": 0,
      "is_set_aside": false,
      "entries": [
        {
          "person": 1,
          "says": "already deceased"
        },
        {
          "person": 2,
          "says": "alive [my son's widow]"
        },
        {
          "person": 3,
          "says": "under twenty-one"
        },
        {
          "person": 4,
          "says": "under twenty-one"
        }
      ]
    },
    {
      "title": "Census, Ely",
      "date": "30 Mar 1851",
      "tolerance_months": 12,
      "is_set_aside": false,
      "entries": [
        {
          "person": 2,
          "says": "aged forty [widow]"
        },
        {
          "person": 3,
          "says": "19"
        },
        {
          "person": 4,
          "says": "16"
        },
        {
          "person": 5,
          "says": "6"
        }
      ]
    },
    {
      "title": "Census, Ely",
      "date": "7 Apr 1861",
      "tolerance_months": 12,
      "is_set_aside": false,
      "entries": [
        {
          "person": 2,
          "says": "51"
        },
        {
          "person": 4,
          "says": "25"
        },
        {
          "person": 6,
          "says": "3 months"
        }
      ]
    },
    {
      "title": "Gravestone",
      "date": "1884",
      "tolerance_months": 0,
      "is_set_aside": false,
      "entries": [
        {
          "person": 2,
          "says": "died 3 May 1883 aged 72"
        }
      ]
    },
    {
      "title": "Aunt's letter",
      "date": "Jun 1921",
      "tolerance_months": 12,
      "is_set_aside": false,
      "entries": [
        {
          "person": 2,
          "says": "born 1804"
        },
        {
          "person": 5,
          "says": "born 1850"
        }
      ]
    }
  ]
}
